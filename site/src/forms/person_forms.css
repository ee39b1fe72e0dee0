bdi { overflow-wrap: anywhere; }
