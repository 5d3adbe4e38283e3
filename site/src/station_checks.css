#checks { --gap: .25rem }
#checks > p { max-width: none; margin: 0 }
#checks > details { max-width: 28rem }
