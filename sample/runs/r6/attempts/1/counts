{"model": "cpu", "counts": {"alu/add": 5, "fpu/nan": 2, "fpu/round": 11}}
