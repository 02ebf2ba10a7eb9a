large: 37099 groups, 6601483428 conflicts, digest a08c149f57c0d6ef
small: 127964 groups, 1100974439 conflicts, digest 8d00cdc1de4eae5f
lattices: 30 groups, 405360 conflicts, digest fbb55be4bdc86a86
