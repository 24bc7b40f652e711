# Two stars, a piece of debris, a slow asteroid and a cosmic ray, with cloud in frames 3 to 5.

point 511.9 300.0
point 139.9 820.1
point 100.1 199.8
point 899.8 640.2
end 0 clear

point 511.9 299.9
point 140.2 820.0
point 160.2 225.0
point 898.1 640.8
point 33.1 77.2
end 10 clear

point 512.0 300.1
point 140.1 819.8
point 220.1 250.0
point 895.9 641.8
end 20 clear

point 512.2 300.0
end 30 cloudy

end 40 cloudy

end 50 cloudy

point 512.1 300.2
point 140.1 820.2
point 459.9 350.2
point 888.0 646.2
end 60 clear

point 512.2 299.8
point 139.8 819.9
point 520.2 375.0
point 886.1 646.9
end 70 clear

point 512.0 299.9
point 139.9 820.0
point 580.0 400.2
point 884.1 648.2
end 80 clear
