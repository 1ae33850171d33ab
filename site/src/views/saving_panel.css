.same-title { overflow-wrap: anywhere }
