# lookahead
Finds the highest values along a list that respect each item's ceiling, and limits on rising and falling.
