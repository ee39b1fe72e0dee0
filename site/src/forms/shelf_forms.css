.preview { overflow-wrap: anywhere; }
