expect "{Spot { x: 1.26, y: -3 }}" == "1.3,-3"
