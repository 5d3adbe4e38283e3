#comparison > p { margin: 0 }
#comparison:empty { display: none }
