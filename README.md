# setmap

Gives a controller's saved settings offsets that last from one firmware release to the next.
