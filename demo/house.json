{
  "vertices": [
    [0, 0, 0], [6, 0, 0], [12, 0, 0], [0, 6, 0], [6, 6, 0], [12, 6, 0],
    [12, 2, 0], [12, 4, 0], [16, 0, 0], [16, 6, 0],
    [12, 0, 3], [16, 0, 3], [16, 6, 3], [12, 6, 3],
    [0, 10, 2], [6, 10, 2], [0, 14, 2], [6, 14, 2]
  ],
  "triangles": [
    [0, 1, 3], [1, 4, 3], [1, 2, 6], [1, 6, 4], [6, 7, 4], [7, 5, 4],
    [6, 8, 9], [6, 9, 7],
    [10, 11, 12], [10, 12, 13],
    [3, 4, 15], [3, 15, 14], [14, 15, 17], [14, 17, 16]
  ],
  "doors": [{"name": "kitchen door", "edge": [6, 7]}],
  "ladders": [{"name": "loft ladder", "bottom": [15.5, 1, 0], "top": [15.5, 1, 3]}]
}
