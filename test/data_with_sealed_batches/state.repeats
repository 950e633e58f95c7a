ïËñ®ÓËg®k…ó-Æ¿õ»R¶Æ÷Øâ$K;\b7¾™Õ¥