expect remark("RED WANE", "RED WINE", 0) == "“WANE”? I came for"
expect remark("RED WINE", "RED WINE", 3) == "At last!"
expect wish("RED WANE", "RED WINE", false).map(piece => piece.text) == ["RED W", "I", "NE"]
expect wish("SOAP", "SEEP", true).map(piece => piece.text) == ["S", "?", "?", "P"]
