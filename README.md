# locating

Chooses a few sensor sites whose distances identify every node of a network, and then locates an event from their readings.
