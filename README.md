# wallgrid
A grid of square cells that stores separate types on its cells, edges and corners, and keeps all three aligned through cropping, rotation, mirroring and pasting.
