.tuning { display: grid; align-content: start; gap: 0.7rem; }
label { font-weight: 400; }
.setting { gap: 0; }
.setting span { display: flex; justify-content: space-between; }
input[type="range"] { width: 100%; margin: 0; }
