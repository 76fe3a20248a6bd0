.paper { display: block; width: 100%; background: white; forced-color-adjust: none }
img { display: block; width: 100%; height: 100% }
text { white-space: pre }
