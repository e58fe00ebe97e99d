expect Labels {}.are_usable()
expect not Labels { words: each("", "mb", "\\tx", "t x", "t\n") }.are_usable()
