module lashbrow

go 1.24
