{"model": "cpu", "counts": {"alu/add": 31, "alu/carry": 2}}
