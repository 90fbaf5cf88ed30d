{
  "last_lake": 999,
  "attempts": [
    [999, {
      "upwellings": {
        "all": [
          {"spot": {"x": -212, "y": -250}, "is_anchored": true},
          {"spot": {"x": 121, "y": 10}, "is_anchored": true},
          {"spot": {"x": -22, "y": -368}, "is_anchored": true},
          {"spot": {"x": -86, "y": 77}, "is_anchored": true},
          {"spot": {"x": -304, "y": 52}, "is_anchored": false},
          {"spot": {"x": 346, "y": 82}, "is_anchored": false},
          {"spot": {"x": -73, "y": 352}, "is_anchored": false},
          {"spot": {"x": 250, "y": -250}, "is_anchored": false}
        ]
      },
      "was_helped": true
    }]
  ],
  "marks": [[1, "unaided"], [2, "helped"]]
}
