# lqg
Designs and runs a linear-quadratic controller, with a Kalman estimator that carries on when sensors drop out.
