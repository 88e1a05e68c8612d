const elbow = [Point(0.0, 0.0), Point(30.0, 0.0), Point(30.0, 8.0), Point(30.0, 10.0)]

expect along(elbow, 0.375) == Point(15.0, 0.0)
expect along(elbow, 0.875) == Point(30.0, 5.0)
expect along(elbow, 1.0) == Point(30.0, 10.0)
expect svg_points(shortened(elbow, 5.0)) == "0.0,0.0 30.0,0.0 30.0,5.0"
expect at_end_of(elbow) == "translate(30.0,10.0) rotate(90)"
