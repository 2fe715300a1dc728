// Why a day's range holds the hours that the generator really ran.
part of days
