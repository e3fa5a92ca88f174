# Robot Scene Admission

An HTTP service that reviews simulated rooms for a robot's practice and test collections.
