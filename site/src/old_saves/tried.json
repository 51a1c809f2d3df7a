{"skylines":[[38,47,20,42,32,64,28,58,50,66],[59,48,64,38,51,43,69,29,34,24],[56,31,22,44,36,25,51,60,68,47]]}