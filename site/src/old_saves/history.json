{"games":[{"towers":[{"design":"needle","floors":83,"period":38,"shaft":150,"gusts":[{"start":30,"strength":91},{"start":267,"strength":56},{"start":504,"strength":99},{"start":741,"strength":77},{"start":978,"strength":90},{"start":1215,"strength":46},{"start":1452,"strength":71},{"start":1689,"strength":88},{"start":1926,"strength":96},{"start":2163,"strength":46}]},{"design":"cigar","floors":86,"period":47,"shaft":160,"gusts":[{"start":30,"strength":76},{"start":267,"strength":58},{"start":504,"strength":55},{"start":741,"strength":42},{"start":978,"strength":42},{"start":1215,"strength":68},{"start":1452,"strength":74},{"start":1689,"strength":85},{"start":1926,"strength":63},{"start":2163,"strength":71}]},{"design":"ziggurat","floors":67,"period":20,"shaft":160,"gusts":[{"start":30,"strength":97},{"start":267,"strength":93},{"start":504,"strength":67},{"start":741,"strength":74},{"start":978,"strength":55},{"start":1215,"strength":68},{"start":1452,"strength":49},{"start":1689,"strength":48},{"start":1926,"strength":50},{"start":2163,"strength":79}]},{"design":"blade","floors":97,"period":42,"shaft":160,"gusts":[{"start":30,"strength":61},{"start":267,"strength":98},{"start":504,"strength":97},{"start":741,"strength":54},{"start":978,"strength":63},{"start":1215,"strength":82},{"start":1452,"strength":47},{"start":1689,"strength":88},{"start":1926,"strength":56},{"start":2163,"strength":61}]},{"design":"hourglass","floors":63,"period":32,"shaft":160,"gusts":[{"start":30,"strength":96},{"start":267,"strength":99},{"start":504,"strength":94},{"start":741,"strength":53},{"start":978,"strength":74},{"start":1215,"strength":50},{"start":1452,"strength":80},{"start":1689,"strength":42},{"start":1926,"strength":85},{"start":2163,"strength":90}]},{"design":"pagoda","floors":86,"period":64,"shaft":150,"gusts":[{"start":30,"strength":65},{"start":267,"strength":64},{"start":504,"strength":79},{"start":741,"strength":44},{"start":978,"strength":75},{"start":1215,"strength":80},{"start":1452,"strength":61},{"start":1689,"strength":50},{"start":1926,"strength":46},{"start":2163,"strength":94}]},{"design":"obelisk","floors":58,"period":28,"shaft":160,"gusts":[{"start":30,"strength":47},{"start":267,"strength":42},{"start":504,"strength":76},{"start":741,"strength":50},{"start":978,"strength":69},{"start":1215,"strength":45},{"start":1452,"strength":48},{"start":1689,"strength":90},{"start":1926,"strength":100},{"start":2163,"strength":96}]},{"design":"pencil","floors":105,"period":58,"shaft":160,"gusts":[{"start":30,"strength":49},{"start":267,"strength":77},{"start":504,"strength":89},{"start":741,"strength":76},{"start":978,"strength":98},{"start":1215,"strength":60},{"start":1452,"strength":96},{"start":1689,"strength":45},{"start":1926,"strength":41},{"start":2163,"strength":63}]},{"design":"lantern","floors":68,"period":50,"shaft":140,"gusts":[{"start":30,"strength":89},{"start":267,"strength":49},{"start":504,"strength":50},{"start":741,"strength":75},{"start":978,"strength":65},{"start":1215,"strength":97},{"start":1452,"strength":43},{"start":1689,"strength":92},{"start":1926,"strength":86},{"start":2163,"strength":76}]},{"design":"fork","floors":84,"period":66,"shaft":150,"gusts":[{"start":30,"strength":40},{"start":267,"strength":77},{"start":504,"strength":98},{"start":741,"strength":42},{"start":978,"strength":42},{"start":1215,"strength":67},{"start":1452,"strength":57},{"start":1689,"strength":95},{"start":1926,"strength":48},{"start":2163,"strength":59}]}],"cables":[36,55,10,44,25,102,19,84,62,108],"at":10,"seed":7}],"dropped":0}