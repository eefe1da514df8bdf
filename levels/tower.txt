// A T with a cube on top of it, on an open floor. Give it to generate.
piece
### .U.
.#. ...

floor
##########
##########
##########
##########
##########
##########
##########
#########G

start 0 0
