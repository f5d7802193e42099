# Phone Order Desk

A full-screen order form that applies competing promotions as lines are typed.
