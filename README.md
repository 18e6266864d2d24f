# Programmable Neuron Processor

An emulator for an event-driven processor that runs a short byte program for each spiking cell.
