.taken { overflow-wrap: anywhere }
