expect winnable.map(checked => checked.garden) == Tended.all
