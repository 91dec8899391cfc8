.share { margin-top: 0.4rem }
.road { font-size: 1.12rem; font-weight: 600 }
