
3165715414 6337 11 2 3759
