module relief

go 1.24
