{"model": "cpu", "counts": {"alu/add": 3, "fpu/nan": 1, "fpu/round": 18}}
