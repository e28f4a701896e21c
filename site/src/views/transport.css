.controls { display: flex; align-items: center; gap: 4px }
.play { width: 80px }
.range { width: 150px }
