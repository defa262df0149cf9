õCíV´O®Øé
6Ú¨*"«›
£ãTœWzf×·‹¦wqÂ7