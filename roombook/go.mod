module roombook

go 1.23
