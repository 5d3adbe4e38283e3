#checks { --gap: .25rem }
#checks > p { max-width: none; margin: 0 }
