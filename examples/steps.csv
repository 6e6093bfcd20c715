device,from,to
fan,2500,
