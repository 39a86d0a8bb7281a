ÖøI
)´Žs•Ò½?mWÎRÕgÄŠŒi¢A‘ÍÂzˆ