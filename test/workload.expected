large: 37104 groups, 6601483428 conflicts, digest 806ba3e0d8c93ff0
small: 127937 groups, 1100974439 conflicts, digest ed85e57cef8f9510
lattices: 30 groups, 405360 conflicts, digest fbb55be4bdc86a86
