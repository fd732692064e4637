{
  "paper": "#f7f1e3",
  "drawing": "drawing.png",
  "stencils": [
    {"name": "boat", "scan": "boat.png", "color": "#16182a", "opacity": 0.96},
    {"name": "dusk", "scan": "dusk.png", "color": "#94588e", "opacity": 0.55},
    {"name": "hills", "scan": "hills.png", "color": "#3a4668", "opacity": 0.93},
    {"name": "sea", "scan": "sea.png", "color": "#2b7690", "opacity": 0.9},
    {"name": "sky", "scan": "sky.png", "color": "#f5c676", "opacity": 0.85},
    {"name": "sun", "scan": "sun.png", "color": "#e44e30", "opacity": 0.88}
  ],
  "sequences": [["sky", "hills", "boat"]],
  "slip": 3
}
