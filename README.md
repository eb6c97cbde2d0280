# lottrace
Traces hundreds of suspect ingredient lots through a factory's batch history at once.
