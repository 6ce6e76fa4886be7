expect [0, 1, 2, 3, 4].map(hearts => most_to_please(117, hearts)) == [none, none, 117, 181, 257]
expect is_pleasing(180, 2, 180) and not is_pleasing(180, 2, 181) and not is_pleasing(700, 1, 1)
