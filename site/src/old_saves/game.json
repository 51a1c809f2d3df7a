{"game":{"towers":[{"design":"ziggurat","floors":97,"period":56,"shaft":160,"gusts":[{"start":30,"strength":85},{"start":267,"strength":82},{"start":504,"strength":85},{"start":741,"strength":63},{"start":978,"strength":86},{"start":1215,"strength":51},{"start":1452,"strength":74},{"start":1689,"strength":68},{"start":1926,"strength":49},{"start":2163,"strength":65}]},{"design":"fork","floors":74,"period":31,"shaft":140,"gusts":[{"start":30,"strength":66},{"start":267,"strength":55},{"start":504,"strength":75},{"start":741,"strength":48},{"start":978,"strength":45},{"start":1215,"strength":84},{"start":1452,"strength":60},{"start":1689,"strength":58},{"start":1926,"strength":88},{"start":2163,"strength":85}]},{"design":"blade","floors":78,"period":22,"shaft":160,"gusts":[{"start":30,"strength":50},{"start":267,"strength":86},{"start":504,"strength":96},{"start":741,"strength":97},{"start":978,"strength":43},{"start":1215,"strength":66},{"start":1452,"strength":95},{"start":1689,"strength":91},{"start":1926,"strength":84},{"start":2163,"strength":71}]},{"design":"hourglass","floors":101,"period":44,"shaft":160,"gusts":[{"start":30,"strength":87},{"start":267,"strength":87},{"start":504,"strength":56},{"start":741,"strength":71},{"start":978,"strength":55},{"start":1215,"strength":47},{"start":1452,"strength":51},{"start":1689,"strength":91},{"start":1926,"strength":59},{"start":2163,"strength":69}]},{"design":"obelisk","floors":49,"period":36,"shaft":160,"gusts":[{"start":30,"strength":56},{"start":267,"strength":54},{"start":504,"strength":91},{"start":741,"strength":71},{"start":978,"strength":76},{"start":1215,"strength":66},{"start":1452,"strength":100},{"start":1689,"strength":47},{"start":1926,"strength":60},{"start":2163,"strength":59}]},{"design":"lantern","floors":58,"period":25,"shaft":140,"gusts":[{"start":30,"strength":93},{"start":267,"strength":55},{"start":504,"strength":47},{"start":741,"strength":91},{"start":978,"strength":57},{"start":1215,"strength":70},{"start":1452,"strength":41},{"start":1689,"strength":41},{"start":1926,"strength":92},{"start":2163,"strength":69}]},{"design":"cigar","floors":62,"period":51,"shaft":140,"gusts":[{"start":30,"strength":50},{"start":267,"strength":97},{"start":504,"strength":60},{"start":741,"strength":61},{"start":978,"strength":90},{"start":1215,"strength":61},{"start":1452,"strength":88},{"start":1689,"strength":83},{"start":1926,"strength":77},{"start":2163,"strength":97}]},{"design":"pagoda","floors":74,"period":60,"shaft":160,"gusts":[{"start":30,"strength":80},{"start":267,"strength":57},{"start":504,"strength":51},{"start":741,"strength":75},{"start":978,"strength":84},{"start":1215,"strength":73},{"start":1452,"strength":94},{"start":1689,"strength":80},{"start":1926,"strength":77},{"start":2163,"strength":72}]},{"design":"needle","floors":67,"period":68,"shaft":140,"gusts":[{"start":30,"strength":58},{"start":267,"strength":46},{"start":504,"strength":74},{"start":741,"strength":71},{"start":978,"strength":81},{"start":1215,"strength":75},{"start":1452,"strength":77},{"start":1689,"strength":94},{"start":1926,"strength":71},{"start":2163,"strength":79}]},{"design":"pencil","floors":98,"period":47,"shaft":140,"gusts":[{"start":30,"strength":40},{"start":267,"strength":83},{"start":504,"strength":47},{"start":741,"strength":96},{"start":978,"strength":58},{"start":1215,"strength":83},{"start":1452,"strength":98},{"start":1689,"strength":47},{"start":1926,"strength":99},{"start":2163,"strength":98}]}],"cables":[20],"at":0,"seed":9}}                                                                                                                                                                                                                                                                                                                                                                                                                                                            