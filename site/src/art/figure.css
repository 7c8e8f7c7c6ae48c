.figure { display: block; width: 100%; overflow: visible }
.figure > g { transition: opacity 0.3s }
.missing { opacity: 0.4 }
