Ššç¦uþçÑ›7¶¸NOÈtÔ¸”ëFIkµÎùnoNŠ