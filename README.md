# Second Left After the Bakery

A language drill where you follow passersby's directions through an invented town.
