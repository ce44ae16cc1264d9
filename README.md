# Whose Noon Is It

A terminal game in which villages bargain over their clocks before the railway comes.
