{"seed":4,"years":[
[{"task":"lead","gap":16},{"task":"lead","gap":34},{"task":"lead","gap":0}],
[{"task":"lead","gap":19},{"task":"lead","gap":31},{"task":"lead","gap":1}],
[{"task":"lead","gap":22},{"task":"lead","gap":28},{"task":"lead","gap":2}],
[{"task":"twist","gap":2},{"task":"lead","gap":25},{"task":"stone","gap":16},{"task":"stone","gap":34}],
[{"task":"twist","gap":25},{"task":"stone","gap":19},{"task":"stone","gap":31},{"task":"lead","gap":3}],
[{"task":"stone","gap":22},{"task":"stone","gap":28},{"task":"lead","gap":4},{"task":"lead","gap":5}],
[{"task":"bamboo","gap":2},{"task":"bamboo","gap":3},{"task":"bamboo","gap":25},{"task":"bamboo","gap":31},{"task":"clear","gap":31},{"task":"twist","gap":4},{"task":"stone","gap":25}],
[{"task":"bamboo","gap":4},{"task":"bamboo","gap":5},{"task":"lead","gap":6},{"task":"lead","gap":7}],
[{"task":"clear","gap":1},{"task":"twist","gap":6},{"task":"lead","gap":8},{"task":"lead","gap":9}],
[{"task":"twist","gap":8},{"task":"lead","gap":10},{"task":"lead","gap":11},{"task":"lead","gap":12}],
[{"task":"bamboo","gap":0},{"task":"bamboo","gap":1},{"task":"bamboo","gap":2},{"task":"bamboo","gap":3},{"task":"bamboo","gap":4},{"task":"bamboo","gap":5},{"task":"bamboo","gap":6},{"task":"bamboo","gap":7}],
[{"task":"lead","gap":8},{"task":"lead","gap":9},{"task":"lead","gap":10},{"task":"lead","gap":12}],
[{"task":"twist","gap":8},{"task":"twist","gap":10},{"task":"twist","gap":12},{"task":"lead","gap":11},{"task":"lead","gap":13}],
[{"task":"twist","gap":13},{"task":"lead","gap":14},{"task":"lead","gap":15},{"task":"lead","gap":18}],
[{"task":"bamboo","gap":8},{"task":"bamboo","gap":9},{"task":"bamboo","gap":10},{"task":"bamboo","gap":11},{"task":"bamboo","gap":12},{"task":"bamboo","gap":13},{"task":"twist","gap":14},{"task":"twist","gap":15}],
[{"task":"clear","gap":0},{"task":"twist","gap":18},{"task":"lead","gap":21},{"task":"lead","gap":24},{"task":"lead","gap":27}],
[{"task":"bamboo","gap":14},{"task":"bamboo","gap":15},{"task":"bamboo","gap":18},{"task":"clear","gap":1},{"task":"twist","gap":21},{"task":"twist","gap":24},{"task":"twist","gap":27},{"task":"lead","gap":30}],
[{"task":"clear","gap":12},{"task":"clear","gap":16},{"task":"clear","gap":25},{"task":"twist","gap":30},{"task":"lead","gap":33},{"task":"lead","gap":26}],
[{"task":"bamboo","gap":12},{"task":"bamboo","gap":21},{"task":"bamboo","gap":24},{"task":"bamboo","gap":26},{"task":"bamboo","gap":27},{"task":"bamboo","gap":30},{"task":"bamboo","gap":33},{"task":"clear","gap":5},{"task":"clear","gap":30}],
[{"task":"clear","gap":1},{"task":"clear","gap":34},{"task":"twist","gap":33},{"task":"lead","gap":35},{"task":"lead","gap":47},{"task":"lead","gap":49}],
[{"task":"bamboo","gap":33},{"task":"bamboo","gap":35},{"task":"bamboo","gap":47},{"task":"bamboo","gap":49},{"task":"clear","gap":19},{"task":"clear","gap":25},{"task":"twist","gap":49},{"task":"lead","gap":32}],
[{"task":"clear","gap":24},{"task":"lead","gap":26},{"task":"lead","gap":29},{"task":"lead","gap":41},{"task":"lead","gap":43}],
[{"task":"clear","gap":3},{"task":"clear","gap":9},{"task":"clear","gap":19},{"task":"twist","gap":43},{"task":"lead","gap":20},{"task":"lead","gap":23},{"task":"lead","gap":35}],
[{"task":"clear","gap":30},{"task":"twist","gap":23},{"task":"lead","gap":47},{"task":"lead","gap":49},{"task":"lead","gap":17},{"task":"lead","gap":37}],
[{"task":"clear","gap":30},{"task":"clear","gap":35},{"task":"twist","gap":37},{"task":"twist","gap":49},{"task":"lead","gap":39},{"task":"lead","gap":32},{"task":"lead","gap":45}],
[{"task":"bamboo","gap":17},{"task":"bamboo","gap":20},{"task":"bamboo","gap":32},{"task":"bamboo","gap":35},{"task":"bamboo","gap":37},{"task":"bamboo","gap":39},{"task":"bamboo","gap":45},{"task":"bamboo","gap":47},{"task":"bamboo","gap":49},{"task":"clear","gap":6}]
],"jobs":[]}
