# atomcss

Turns typed style objects into shared CSS classes of one declaration each.
