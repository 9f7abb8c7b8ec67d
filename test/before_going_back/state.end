
3653648842 6590 11 2 4044
