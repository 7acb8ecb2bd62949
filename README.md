# tilt

Shows where an antenna's beam meets the ground, and chooses tilts that cover a town without spilling
into neighboring cells.
