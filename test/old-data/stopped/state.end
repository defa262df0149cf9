
3886364165 5794 30 2 2755
