.no-cut { overflow-wrap: anywhere }
