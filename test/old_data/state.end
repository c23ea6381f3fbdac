
370047588 7478 15 2 4574
