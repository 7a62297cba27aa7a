{"model": "cpu", "counts": {"alu/add": 4}}
