.roll-problems { overflow-wrap: anywhere }
