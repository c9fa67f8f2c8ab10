{
  "rules": {
    "min_area": 280,
    "min_frontage": 10,
    "setbacks": {"front": 5, "side": 1.2, "rear": 6, "street_side": 4, "drainage": 1}
  },
  "houses": [
    {"name": "Cottage", "width": 7.5, "depth": 10, "share": 30},
    {"name": "Family", "width": 10, "depth": 12, "share": 50},
    {"name": "Villa", "width": 14, "depth": 14, "share": 20, "cap": 25}
  ],
  "blocks": [
    {"name": "A", "outline": [
      [163, 0], [166.5, 0.94], [169.06, 3.5], [170, 7], [170, 53], [169.06, 56.5], [166.5, 59.06],
      [163, 60], [7, 60], [3.5, 59.06], [0.94, 56.5], [0, 53], [0, 7], [0.94, 3.5], [3.5, 0.94],
      [7, 0]
    ]},
    {"name": "B", "outline": [
      [186, 0], [330, 0], [330, 30], [186, 60]
    ]},
    {"name": "C", "outline": [
      [0, 76], [170, 76], [170, 136], [60, 136], [60, 220], [0, 220]
    ]},
    {"name": "D", "outline": [
      [330, 76], [328.77, 94.8], [325.09, 113.27], [319.04, 131.11], [310.71, 148],
      [300.24, 163.66], [287.82, 177.82], [273.66, 190.24], [258, 200.71], [241.11, 209.04],
      [223.27, 215.09], [204.8, 218.77], [186, 220], [186, 160], [196.96, 159.28],
      [207.74, 157.14], [218.15, 153.61], [228, 148.75], [237.14, 142.64], [245.4, 135.4],
      [252.64, 127.14], [258.75, 118], [263.61, 108.15], [267.14, 97.74], [269.28, 86.96],
      [270, 76]
    ]},
    {"name": "E", "outline": [
      [186, 76], [254, 76], [251.68, 93.6], [244.89, 110], [234.08, 124.08], [220, 134.89],
      [203.6, 141.68], [186, 144]
    ]},
    {"name": "F", "outline": [
      [76, 152], [170, 152], [76, 220]
    ]},
    {"name": "G", "not_street": [19, 20], "outline": [
      [346, 0], [388, 0], [388, 76.14], [383.74, 79.72], [380.96, 84.53], [380, 90],
      [380.96, 95.47], [383.74, 100.28], [388, 103.86], [393.22, 105.76], [398.78, 105.76],
      [404, 103.86], [408.26, 100.28], [411.04, 95.47], [412, 90], [411.04, 84.53],
      [408.26, 79.72], [404, 76.14], [404, 0], [446, 0], [446, 140], [346, 140]
    ]}
  ],
  "drainage": [
    {"line": [[105, -5], [112, 65], [125, 140]], "width": 4},
    {"outline": [[416, 112], [440, 108], [444, 134], [420, 136]]}
  ]
}
