// Three cubes in an L, marked on the end of one arm.
piece
#E
#.

floor
##.##
####G
#####

start 0 0
