410
