form { max-width: none }
form > footer { border-top: 0 }
