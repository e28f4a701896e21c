ol { margin: 0; padding: 0; list-style: none }
li, p { margin: 0 }
