ul { max-height: 10rem; margin: .25rem 0 0; padding: 0; overflow: auto; list-style: none }
